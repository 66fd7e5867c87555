// Colors to choose from, as round radio buttons.
import ../rules/looks { Color }

pub view ColorField(legend: Str, edit color: Color) {
  <fieldset class="swatches">
    <legend>{legend}</legend>
    for choice in Color.all {
      <Swatch
        group="color"
        label={choice.label}
        paint={choice.paint}
        is_chosen={@color == choice}
        on.choose={@color = choice}
      />
    }
  </fieldset>
}

pub view Swatch(group: HtmlName, label: Str, paint: Literal, is_chosen: Bool, on.choose) {
  <input
    type="radio"
    class="swatch"
    name={group}
    aria-label={label}
    title={label}
    style.background-color={paint}
    checked={is_chosen}
    on.change={on.choose()}
  />
}
