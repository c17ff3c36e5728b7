// Reads a page's form as a browser does.
import ./html { texts_in, unescaped }

pub type Field = absent | hidden(Text) | box(Text) | list(choices: List<Text>, selected: Text?)
pub data Form { number: Field, road: Field = :absent, milepost: Field = :absent }

// The one choice that doesn't send its own words. It sends a blank.
pub const prompt = "Choose a road"

// This fails the test if the page has a script, a second form or any tag that the result doesn't
// account for, or if a permit's form has any other words.
pub fn form_on(page: Str) -> Form {
  tags = page.split('<')
    .map(part => copy part.cut('>').0.trim())
    .filter(tag => tag.cut(' ').0 is "form" | "input" | "select" | "option" | "script")

  form = Form {
    number: field_named("number", tags),
    road: field_named("road", tags),
    milepost: field_named("milepost", tags),
  }

  expect tags.map(tag => unescaped(tag)) == form.tags()
  if form.number is :hidden(_) {
    html = page.cut_text(`<form action="/permits">`).1 else panic("the page has no form")
    choices = if form.road is :list(listed, _) { listed } else { [] }
    expect texts_in(html.cut_text("</form>").0) == ["Road"] + choices + ["Milepost", "Look up"]
  }

  form
}

fn field_named(name: Str, tags: [Text]) -> Field {
  tag = tags.first_where(it => attribute(it, "name") == name) else return :absent
  if tag.starts_with("select") {
    options = tags.filter(it => it.starts_with("option"))
    selected = options.first_where(it => attribute(it, "selected") is not none)
    return :list(options.map(it => choice_in(it)), selected.map(it => choice_in(it)))
  }

  value = attribute(tag, "value") else ""
  if attribute(tag, "type") == "hidden" { :hidden(value) } else { :box(value) }
}

fn attribute(tag: Str, name: Str) -> Text? {
  unescaped((try tag.cut_text(" {name}=\"").1).cut('"').0)
}

fn choice_in(option: Str) -> Text {
  value = attribute(option, "value") else panic("a choice has no value")
  if value.is_empty() { prompt } else { value }
}

fn value_of(choice: Str) -> Text {
  if choice == prompt { "" } else { choice }
}

// The start tags that the form and its fields have to have.
fn Form.tags(self) -> List<Text> {
  [`form action="/permits"`]
    + @number.tags(
      "number",
      `required autocapitalize="characters" autocomplete="off" spellcheck="false"`,
    )
    + @road.tags("road", `autocomplete="off" spellcheck="false"`)
    + @milepost.tags("milepost", `inputmode="decimal" autocomplete="off"`)
}

fn Field.tags(self, name: Str, box_attributes: Str) -> List<Text> {
  naming = "id=\"{name}\" name=\"{name}\""
  match self {
    :absent => []
    :hidden(value) => ["input type=\"hidden\" name=\"{name}\" value=\"{value}\""]
    :box("") => ["input {naming} {box_attributes}"]
    :box(value) => ["input {naming} {box_attributes} value=\"{value}\""]
    :list(choices, selected) => ["select {naming}"] + choices.map(choice => {
      "option value=\"{value_of(choice)}\"{if choice == selected { ` selected=""` } else { "" }}"
    })
  }
}

// What a browser sends for a field that's left as it is.
pub fn Field.sent(self) -> Text {
  match self {
    :absent => panic("the form lacks a field")
    :hidden(value) | :box(value) => value
    :list(choices, selected) => value_of(selected else choices[0])
  }
}

// The form that a permit with these roads has to have. Its list starts with the prompt just if
// that's what is selected.
pub fn offering(number: Str, roads: [Text], selected: Str? = none, milepost: Str = "") -> Form {
  choices: List<Text> = if selected == prompt { [prompt] + roads } else { roads }
  Form { number: :hidden(number), road: :list(choices, selected), milepost: :box(milepost) }
}
