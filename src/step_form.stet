// How each kind of step looks on the screen: as one line, and as a form to edit.
import bytes { encode_to, try_decode }
import extra/term_ui as ui
import extra/tui { Style }
import ./steps { Action, Case, Part, Side, max_first_number, max_name_bytes }

pub fn describe(action: Action) -> Text {
  match action {
    :replace(step) => "Replace \"{step.find}\" with \"{step.replacement}\" in the {step.part.name}"
    :set_name(text) => "Set the whole name to \"{text}\""
    :add(step) => "Add \"{step.text}\" at the {step.side.name}"
    :cut(step) => "Cut {step.count.with_noun("character", "characters")} from the {step.side.name}"
    :change_case(step) => "Put the {step.part.name} in {step.case.name} case"
    :number(step) => {
      verb = if step.goes_on { "Number, going on," } else { "Number" }
      first = step.first.zero_pad(step.digits)
      "{verb} from {first} at the {step.side.name}, set off by \"{step.separator}\""
    }
  }
}

// Draws the step's fields, which change it as the user types. Returns true at Enter.
pub fn show(edit action: Action) -> Bool {
  var form = Form {}
  match edit action {
    :replace(step) => {
      form.text("Find", edit step.find)
      form.text("Replace with", edit step.replacement)
      step.part = form.part(step.part)
    }
    :set_name(text) => form.text("Name", edit text)
    :add(step) => {
      form.text("Text", edit step.text)
      step.side = form.side(step.side)
    }
    :cut(step) => {
      step.count = form.number("Characters", step.count, max_name_bytes)
      step.side = form.side(step.side)
    }
    :change_case(step) => {
      step.case = Case.all[form.choice("Case", ["lower", "UPPER", "Title"], Int(step.case))]
      step.part = form.part(step.part)
    }
    :number(step) => {
      step.first = form.number("First number", step.first, max_first_number)
      step.digits = form.number("Digits", step.digits, max_name_bytes)
      form.text("Separator", edit step.separator)
      step.side = form.side(step.side)
      step.goes_on = form.choice("Go on", ["no", "yes"], if step.goes_on { 1 } else { 0 }) == 1
    }
  }

  form.move_focus()
  form.is_submitted
}

// The fields that have been drawn so far. A field's label is also the name of its control.
type Form { labels: List<Text> = [], is_submitted: Bool = false }

fn Form.field(edit self, label: Str, control: fn()) {
  @labels.push(label)
  style = if ui.has_focus(label) { ui.theme().focus } else { Style {} }
  ui.row(() => {
    ui.label(label, style: style, width: :fixed(14))
    control()
  })
}

fn Form.text(edit self, label: Str, edit value: Text) {
  var is_submitted = false
  @field(label, () => is_submitted = ui.text_input(label, edit value, placeholder: "(nothing)"))
  if is_submitted { @is_submitted = true }
}

fn Form.choice(edit self, label: Str, titles: [Str], current: Size) -> Size {
  var chosen = current
  @field(label, () => ui.tabs(label, titles, edit chosen))
  chosen
}

fn Form.part(edit self, current: Part) -> Part {
  Part.all[@choice("In the", ["name", "extension"], Int(current))]
}

fn Form.side(edit self, current: Side) -> Side {
  Side.all[@choice("At the", ["start", "end"], Int(current))]
}

// Takes only keys that leave a number from 0 to `largest`, so a step is valid at every moment. The
// first digit that's typed replaces the number that the field opened with, unless Backspace has
// begun to edit it.
fn Form.number(edit self, label: Str, current: Size, largest: Size) -> Size {
  var value = current
  @field(label, () => ui.control(label, has_focus => {
    ui.with_state("number", label, false, try_decode<Bool>, encode_to<Bool>, (edit is_typing) => {
      for digit in 0..=9 {
        if ui.is_pressed(:char(Char(u8('0' + digit)))) {
          longer = if is_typing { value * 10 + digit } else { digit }
          if longer <= largest { value = longer }
          is_typing = true
        }
      }

      if ui.is_pressed(:backspace) { (value, is_typing) = (value / 10, true) }
    })

    if value > 0 and ui.is_pressed(:left) { value -= 1 }
    if value < largest and ui.is_pressed(:right) { value += 1 }
    ui.label("‹ {value} ›", style: Style { reverse: has_focus }, width: :fit)
  }))

  value
}

fn Form.move_focus(self) {
  ui.autofocus(@labels[0])
  at = @labels.find_where(label => ui.has_focus(label)) else return
  if ui.is_pressed(:up) and at > 0 { ui.focus(@labels[at - 1]) }
  if ui.is_pressed(:down) and at + 1 < @labels.size { ui.focus(@labels[at + 1]) }
}
