// The small parts that the forms beside the plan share.
import icons { Icon }
import ../rules/script { Posture }
import ../state/document
import ../state/selection

// The frame round the form for what's picked. It has a button to remove that if `removal` labels
// one.
pub view PickedForm(title: Str, removal: Str?, children: view()) {
  <section class="picked" aria-label={title}>
    <header>
      <h2>{title}</h2>
      if removal is some(label) {
        <button
          class="ghost icon small"
          aria-label={label}
          data-tip={label}
          on.click={selection.remove_picked()}
        >
          <Icon name={icons.trash_2}/>
        </button>
      }
      <button class="small" on.click={selection.clear()}>"Done"</button>
    </header>
    children()
  </section>
}

pub view Choice(label: Str, options: [Text], chosen: Int, on.choose: Size) {
  <div class="setting">
    <span>{label}</span>
    <div class="segmented" role="group" aria-label={label}>
      for index, option in options key index {
        <button class="small" aria-pressed={index == chosen} on.click={on.choose(index)}>
          {option}
        </button>
      }
    </div>
  </div>
}

// A choice from too many options for a button each.
pub view Dropdown(label: Str, options: [Text], chosen: Size, on.choose: Size) {
  <label class="setting">
    <span>{label}</span>
    <select value={chosen} on.change={await on.choose(value)}>
      for index, option in options key index { <option value="{index}">{option}</option> }
    </select>
  </label>
}

pub view PostureChoice(label: Str, chosen: Posture, on.choose: Posture) {
  <Choice
    label={label}
    options={Posture.all.map(it => Text(it.label))}
    chosen={Int(chosen)}
    on.choose={on.choose(Posture.all[value])}
  />
}

// `on.slide` should try out a change, which is kept as one step when the slider is let go.
pub view Slider(
  label: Str,
  amount: Int,
  least: Int,
  most: Int,
  on.slide: Int,
  step: Int = 1,
  unit: Str = " cm",
) {
  <div class="setting">
    <span>{label}</span>
    <input
      type="range"
      aria-label={label}
      min={least}
      max={most}
      step={step}
      value={amount}
      on.input={on.slide(value)}
      on.change={document.keep_draft()}
      on.keydown={if event.key.starts_with("Arrow") { event.stop_propagation() }}
      on.blur={document.keep_draft()}
    />
    <output>"{amount}{unit}"</output>
  </div>
}

// `on.type` should type in a change, which is kept as one step when the field is left.
pub view TextSetting(label: Str, text: Text, on.type: Text, ...input) {
  var typed: Text? = none

  fn finish() {
    on.type(@typed.take() else return)
    document.keep_typing()
  }

  <label class="setting">
    <span>{label}</span>
    <input
      value={@typed else text}
      on.input={
        @typed = value
        on.type(value)
      }
      on.change={finish()}
      on.blur={finish()}
      ...
    />
  </label>
}
