// The buttons in the top bar that act on the whole case.
import icons { Icon }
import uploads
import widgets/menus
import ../rules/cases { Case }
import ../rules/examples { Example }
import ../state/desk
import ../state/filing

pub view CaseTools() {
  <div class="row end" style.--gap="0.15rem">
    <button
      class="ghost icon"
      aria-label="Undo"
      data-tip="Undo"
      disabled={not desk.can_undo}
      on.click={filing.retrace(:undo)}
    >
      <Icon name={icons.undo_2}/>
    </button>
    <button
      class="ghost icon"
      aria-label="Redo"
      data-tip="Redo"
      disabled={not desk.can_redo}
      on.click={filing.retrace(:redo)}
    >
      <Icon name={icons.redo_2}/>
    </button>
    <FileButtons/>
    <ExampleMenu/>
  </div>
}

// On a phone these have just their icons.
view FileButtons() {
  <button class="ghost" aria-label="New case" on.click={filing.open(Case {})}>
    <Icon name={icons.file_plus}/><span class="wide-only">"New case"</span>
  </button>
  <uploads.FileButton
    class="ghost"
    aria-label="Open file"
    accept=".json"
    multiple={false}
    on.files={for file in value { filing.open_file(file) }}
  >
    <Icon name={icons.folder_open}/><span class="wide-only">"Open file"</span>
  </uploads.FileButton>
  <button class="ghost" aria-label="Save file" on.click={filing.save_to_file()}>
    <Icon name={icons.save}/><span class="wide-only">"Save file"</span>
  </button>
}

view ExampleMenu() {
  <menus.Menu class="ghost" aria-label="Examples">
    view label() {
      <Icon name={icons.book_open}/><span class="wide-only">"Examples"</span>
    }
    for example in Example.all {
      <menus.MenuItem on.click={filing.open(example.case())}>
        <span style.padding-block="0.35rem">
          <b>{example.title}</b><br/><small class="muted">{example.lesson}</small>
        </span>
      </menus.MenuItem>
    }
  </menus.Menu>
}
