// The three fields for a subject's books of one kind.
import browser
import ../rules/kind { Kind }
import ../rules/subject { Figures, Growth, Length }
import ../rules/tallest { heights_taken, read_height }
import ../rules/units { Height }
import ../state/language
import ../state/planner
import ./forms { not_blank }

// What's in the fields. The height is kept as it's typed, since it may have a unit.
pub data Typed { length: Length? = none, growth: Growth? = none, height: Text = "" }

pub fn typed_as(figures: Figures) -> Typed {
  Typed { length: figures.length, growth: figures.growth, height: figures.height.text() }
}

pub fn Typed.figures(self) -> Figures? {
  Figures { length: try @length, growth: try @growth, height: try height_in(@height) }
}

// How many of the fields are filled in.
pub fn Typed.filled(self) -> Int {
  [@length is not none, @growth is not none, not @height.is_blank()].count(is_filled => is_filled)
}

data Wording { id: Literal, length: Text, growth: Text, height: Text, height_hint: Text }

table wording_for(kind: Kind) -> Wording {
  :regular  => Wording {
    id: "subject",
    length: "Length",
    growth: "Growth",
    height: "Tallest book",
    height_hint: "Inches, or centimeters as in 23\u{a0}cm",
  }
  :oversize => Wording {
    id: "oversize",
    length: "Oversize length",
    growth: "Oversize growth",
    height: "Oversize height",
    height_hint: "Tallest, in inches, or centimeters as in 36\u{a0}cm",
  }
}

pub view FigureFields(kind: Kind, edit typed: Typed) {
  live words = wording_for(kind)
  live is_required = kind == :regular
  live pattern: Text? = if @is_required { not_blank } else { none }

  <div class="fields">
    <label>
      {@words.length}
      <input
        id="{@words.id}-length"
        required={@is_required}
        pattern={@pattern}
        inputmode="decimal"
        value={edit @typed.length}
      />
      <small>"Feet in {planner.current.year}"</small>
    </label>
    <label>
      {@words.growth}
      <input
        id="{@words.id}-growth"
        required={@is_required}
        pattern={@pattern}
        value={edit @typed.growth}
      />
      <small>"Feet a year, less discards"</small>
    </label>
    <label>
      {@words.height}
      <HeightField id="{@words.id}-height" required={@is_required} text={edit @typed.height}/>
      <small>{@words.height_hint}</small>
    </label>
  </div>
}

fn height_in(text: Str) -> Height? { read_height(text, language.decimal_mark) }

// It has no inputmode, since a phone's keypad for numbers has no letters for the unit.
view HeightField(edit text: Text, ...input) {
  <input ... value={edit @text} on.mount={element.on_input(_ => check_height(element))}/>
}

// The browser then stops the form and says why, as it does for the other figures.
fn check_height(field: HTMLInputElement) {
  is_refused = (field.required or not field.value.is_blank()) and height_in(field.value) is none
  field.set_custom_validity(if is_refused { "Enter {heights_taken}." } else { "" })
}
