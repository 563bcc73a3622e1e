// The button and the form for naming the gods.
import widgets/dialog
import widgets/toasts
import ../game
import ../rules/god_names { Fault, Refusal, Side, read_names }
import ../rules/myth { Myth }
import ../story/gods { gods_in }

pub view Naming() {
  // Another tab may go on while the form is open, and the names are only for this myth's gods.
  var asked_about: Myth? = none

  if game.myth.choices().is_empty() {
    <button class="plain anew name-gods" on.click={@asked_about = game.myth}>
      "Name the gods"
    </button>
  }
  if @asked_about is some(myth) { <NamingForm myth={myth} on.close={@asked_about = none}/> }
}

view NamingForm(myth: Myth, on.close) {
  var left = gods_in(myth).left.name
  var right = gods_in(myth).right.name
  var refusal: Refusal? = none

  fn save() {
    names = read_names(@left, @right) catch refused {
      @refusal = refused
      return Window.focus("god-{refused.side.name}")
    }

    if not game.name_gods(myth, names) {
      toasts.show(
        "Another tab has changed this world, so your names weren't given.",
        kind: :warning,
      )
    }

    on.close()
  }

  <dialog.Dialog class="naming" aria-labelledby="naming-title" on.close={on.close()}>
    <form on.submit={save()}>
      <h2 id="naming-title">"Who is at the rope?"</h2>
      <p>"A name is one word of 2 to 12 letters. They're fixed once you keep something."</p>
      <NameField side={:left} name={edit @left} refusal={@refusal}/>
      <NameField side={:right} name={edit @right} refusal={@refusal}/>
      <footer>
        <button type="button" on.click={on.close()}>"Cancel"</button>
        <button class="primary">"Save the names"</button>
      </footer>
    </form>
  </dialog.Dialog>
}

view NameField(side: Side, edit name: Text, refusal: Refusal?) {
  live fault = if refusal?.side == side { refusal?.fault } else { none }

  <label>
    "The {side.name} god"
    <input
      id="god-{side.name}"
      value={edit @name}
      autocomplete="off"
      autocapitalize="words"
      autocorrect="off"
      spellcheck="false"
      aria-invalid={@fault is not none}
      aria-describedby={if @fault is not none { "naming-fault" }}
    />
  </label>
  if @fault is some(fault) {
    <small class="field-error" id="naming-fault" role="alert">
      "The {side.name} god's name {complaint(fault)}"
    </small>
  }
}

// None of these repeats what was typed, which might be a thing's true name.
table complaint(fault: Fault) -> Str {
  :not_letters => "must be one word, with only the letters A to Z."
  :too_short   => "needs at least 2 letters."
  :too_long    => "can't have more than 12 letters."
  :creatable   => "is the word for something still in the sea, and the storyteller can't say that yet."
  :same        => "must differ from the other's."
}
