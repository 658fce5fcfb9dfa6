import icons { Icon }

// A count between two buttons. `noun` finishes their labels, as in "Add a rest day at Birch".
pub view Stepper(count: Int, most: Int, noun: Str, children: view(), on.change: Int) {
  <span class="stepper">
    <button
      type="button"
      class="ghost icon small"
      aria-label="Remove {noun}"
      disabled={count <= 0}
      on.click={on.change(count - 1)}
    >
      <Icon name={icons.minus}/>
    </button>
    <output>children()</output>
    <button
      type="button"
      class="ghost icon small"
      aria-label="Add {noun}"
      disabled={count >= most}
      on.click={on.change(count + 1)}
    >
      <Icon name={icons.plus}/>
    </button>
  </span>
}
