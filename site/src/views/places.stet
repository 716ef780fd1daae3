// The places in the manual that a link can lead to.
import ../rules/notes { Contact }

// A step goes by its index, which is one less than the number that's shown.
pub type Place = step(at: Size) | inner_break(Contact)

// The id of the element that shows it.
pub fn Place.id(self) -> HtmlName {
  match self {
    :step(at) => "step-{at + 1}"
    :inner_break(contact) => "break-{contact.first}-{contact.second}"
  }
}
