// How each kind of step looks on the screen.
import ./steps { Action, Case, Part }

pub fn describe(action: Action) -> Text {
  match action {
    :replace(step) => "Replace \"{step.find}\" with \"{step.replacement}\" in the {step.part.name}"
    :set_name(text) => "Set the whole name to \"{text}\""
    :add(step) => "Add \"{step.text}\" at the {step.side.name}"
    :cut(step) => "Cut {step.count.with_noun("character", "characters")} from the {step.side.name}"
    :change_case(step) => "Put the {step.part.name} in {step.case.name} case"
    :number(step) => "Number from {step.first.zero_pad(step.digits)} at the {step.side.name}"
  }
}
