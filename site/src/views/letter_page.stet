// The screen that shows the calculation, to copy into the decision letter.
import browser
import icons { Icon }
import widgets/toasts
import ../rules/case_files { download_name }
import ../rules/departure_words { title_of }
import ../rules/departures { Departure }
import ../rules/letter { Block, plain_text, write_letter }
import ../state/desk
import ../state/screens

pub view LetterPage() {
  live blocks = write_letter(desk.case)

  <div class="letter-page">
    <aside class="panel">
      <h2>"For the decision letter"</h2>
      <p class="muted">
        "This is the whole calculation, in your order. Whether that order is the fair one is for you to decide."
      </p>
      if (desk.case.sum_insured is none) != (desk.case.full_value is none) {
        <p class="warning">
          "Underinsurance is left out, as only one of its two figures is entered."
        </p>
      }
      <Buttons text={plain_text(@blocks)}/>
      if desk.chosen is some(listed) { <Choice departure={listed.departure}/> }
    </aside>
    <article class="panel letter">
      for i, block in @blocks key i { <Part block={block}/> }
    </article>
  </div>
}

view Buttons(text: Text) {
  <button class="primary" on.click={copy_text(text)}>
    <Icon name={icons.clipboard_copy}/>"Copy the text"
  </button>
  <button on.click={Files.download(File([text], "{download_name(desk.case)}.txt"))}>
    <Icon name={icons.download}/>"Download"
  </button>
  <button on.click={Window.print()}><Icon name={icons.printer}/>"Print"</button>
  if desk.order.size > 1 {
    <button class="ghost" on.click={screens.jump_to(:orders)}>"Choose another order"</button>
  }
}

view Choice(departure: Departure) {
  <p class="choice">
    "The letter gives the departure that you chose: "
    <b>{title_of(departure, desk.case)}</b>"."
  </p>
  <button on.click={screens.jump_to(:orders)}>"Change the choice"</button>
  <button on.click={desk.choose(none)}>"Clear the choice"</button>
}

view Part(block: Block) {
  match block {
    :title(text) => <h2>{text}</h2>
    :heading(text) => <h3>{text}</h3>
    :paragraph(text) => <p>{text}</p>
    :bullets(lines) => <ul>
      for i, line in lines key i { <li>{line}</li> }
    </ul>
  }
}

action copy_text(text: Text) {
  skip if running

  if await Clipboard.write(text) {
    toasts.show("The calculation is copied.", kind: :success)
  } else {
    toasts.show("This browser wouldn’t copy it. Download it instead.", kind: :error)
  }
}
