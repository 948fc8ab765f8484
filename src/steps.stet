// The renaming steps, and what a stack of them does to a name.
import unicode
import ./listing { Listing }
import ./series { Member, NewNumber }

// The most bytes that common disks allow in a name.
pub const max_name_bytes = 255
pub const max_first_number = 999_999_999_999_999

pub type Length = Int where 0 <= it <= max_name_bytes
pub type FirstNumber = Int where 0 <= it <= max_first_number

pub type Part = name | extension
pub type Side = start | end
pub type Case = lower | upper | title

pub data Replace { find: Text = "", replacement: Text = "", part: Part = :name }
pub data Add { text: Text = "", side: Side = :start }
pub data Cut { count: Length = 1, side: Side = :start }
pub data ChangeCase { case: Case = :lower, part: Part = :name }

pub data Number {
  first: FirstNumber = 1,
  digits: Length = 3,
  separator: Text = " ",
  side: Side = :end,
  // If so, it goes on from the numbers that the folder's names already have.
  goes_on: Bool = false,
}

pub type Action =
  | replace(Replace)
  | set_name(Text)
  | add(Add)
  | cut(Cut)
  | change_case(ChangeCase)
  | number(Number)

pub data Step { action: Action, is_on: Bool = true }

// The names that the steps give, and the numbers that those which go on hand out on the way.
pub data Output { names: List<Text>, new_numbers: List<NewNumber> }

// Runs the steps on a batch's files, which are numbered in this order. `typed_names` are those that
// other files are about to get, and count in a series.
pub fn run(steps: [Step], old_names: [Str], listing: Listing, typed_names: [Text] = []) -> Output {
  claim result.names.size == old_names.size

  var names = old_names.map(name => Name.split(name)), handed_out = List<NewNumber>()
  for step in steps {
    if not step.is_on { continue }
    if step.action is :number(options) and options.goes_on {
      handed_out += number_by_series(edit names, old_names, listing.names() + typed_names, options)
    } else {
      for position in 0..names.size { names[position].apply(step.action, position) }
    }
  }

  Output { names: names.map(name => name.joined()), new_numbers: handed_out }
}

fn number_by_series(
  edit names: [Name],
  old_names: [Str],
  in_use: [Text],
  options: Number,
) -> List<NewNumber> {
  var handed_out = List<NewNumber>()
  members = List.filled_by(names.size, at => Member.of(names[at].stem, old_names[at], options))
  for at, number in series.numbers(members, in_use, options) {
    names[at].add(number.zero_pad(options.digits), options.side, options.separator)

    if members[at].own is some(own) {
      // Otherwise "Invoice.001" would become "Invoice.001.001".
      if not own.has_extension { names[at].extension.clear() }
    } else {
      handed_out.push(NewNumber { series: members[at].series, side: options.side, number })
    }
  }

  handed_out
}

// A name is split once, before the first step, so a dot that a step adds starts no extension.
pub data Name { stem: Text, extension: Text }

// In "Minutes 3.5 final", what follows the dot has a space in it, so it's no extension.
pub fn Name.split(name: Str) -> Name {
  if name.cut_last('.') is (stem, some(extension))
      and not stem.is_empty()
      and not extension.is_empty()
      and not extension.has(' ') {
    return Name { stem, extension }
  }

  Name { stem: name, extension: "" }
}

pub fn Name.joined(self) -> Text {
  if @extension.is_empty() { @stem } else { "{@stem}.{@extension}" }
}

fn Name.apply(edit self, action: Action, position: Size) {
  match action {
    :replace(options) => {
      edit text = if options.part is :name { @stem } else { @extension }
      if not options.find.is_empty() { text = text.replace(options.find, options.replacement) }
    }
    :set_name(text) => @stem = text
    :add(options) => @add(options.text, options.side, separator: "")
    :cut(options) => @stem = without_characters(@stem, options.count, options.side)
    :change_case(options) => {
      edit text = if options.part is :name { @stem } else { @extension }
      text = in_case(text, options.case)
    }
    :number(options) => {
      @add((options.first + position).zero_pad(options.digits), options.side, options.separator)
    }
  }
}

fn Name.add(edit self, text: Str, side: Side, separator: Str) {
  @stem = with_added(@stem, text, side, separator)
}

pub fn with_added(stem: Str, text: Str, side: Side, separator: Str) -> Text {
  match side {
    _ if stem.is_empty() => text
    :start => "{text}{separator}{stem}"
    :end => "{stem}{separator}{text}"
  }
}

// Counts characters as a person sees them, so a letter isn't parted from its accent.
fn without_characters(text: Str, count: Length, side: Side) -> Text {
  match side {
    :start => text[unicode.first_graphemes(text, count).size..]
    :end => unicode.first_graphemes(text, max(unicode.grapheme_count(text) - count, 0))
  }
}

fn in_case(text: Str, case: Case) -> Text {
  match case {
    :lower => unicode.lower(text)
    :upper => unicode.upper(text)
    :title => in_title_case(text)
  }
}

fn in_title_case(text: Str) -> Text {
  var titled = "", word = ""
  for grapheme in unicode.graphemes(text) {
    char = grapheme.char_list()[0]  // An accent belongs to the letter before it.
    is_in_word =
      unicode.is_letter(char) or char.is_digit() or (not word.is_empty() and char is '\'' | '’')
    word.add(grapheme)
    if not is_in_word { titled.add(capitalized(replace(edit word, ""))) }
  }

  titled + capitalized(word)
}

// The first letter doesn't go through lower case, which would respell an İ. The rest is lowered
// along with it, since a sigma's form depends on what comes before.
fn capitalized(word: Str) -> Text {
  first = word.char_list().first() else return ""
  "{unicode.title_char(first)}{unicode.lower(word)[unicode.lower("{first}").size..]}"
}
