// Small views that many screens use.
import icons { Icon }
import ../../src/pairs { Occupant }

pub view Brand() {
  <a class="brand" href="/"><Icon name={icons.arrow_left_right}/>"Roommates Both Ways"</a>
}

// A screen's title, with any buttons beside it.
pub view Heading(title: Str, detail: Str, children: view()) {
  <title>{title}</title>
  <header>
    <hgroup><h1>{title}</h1><p>{detail}</p></hgroup>
    children()
  </header>
}

// An input and its label. If what's typed is refused, Stet puts the reason after the label, inside
// the div.
pub view Field(label: Str, ...input) {<div><label>{label} <input .../></label></div>}

// A button that each row of a list has. A screen reader also hears which row it's for.
pub view RowButton(verb: Str, subject: Str, ...button) {
  <button class="small" aria-label="{verb} {subject}" ...>{verb}</button>
}

// A student, in one of the office's tables of pairs.
pub view OccupantCell(occupant: Occupant) {
  <div>
    <div class="row">
      <span class="name">{occupant.name}</span>
      if occupant.is_disabled { <span class="badge danger">"Disabled"</span> }
    </div>
    <small class="muted">{occupant.email}</small>
  </div>
}
