import icons { Icon }
import widgets/dialog
import widgets/tabs
import widgets/toasts
import widgets/tooltips
import ./state/commands
import ./state/desk
import ./state/filing
import ./state/screens { Screen }
import ./views/case_form { CaseForm }
import ./views/case_tools { CaseTools }
import ./views/every_order { EveryOrder }
import ./views/letter_page { LetterPage }
import ./views/replay { Replay }
import ./views/summary { Summary }

view Page() {
  <div class="page" id="top" tabindex="-1" on.keydown={commands.press(event)}>
    <TopBar/>
    <main>
      if desk.is_unreadable { <UnreadableCase/> }
      <Summary/>
      <tabs.Panel id="screens">
        <CurrentScreen/>
      </tabs.Panel>
    </main>
    <dialog.ConfirmDialog/>
    <toasts.ToastList/>
    <tooltips.Tooltips/>
  </div>
}

view UnreadableCase() {
  <div class="alert warning" role="alert">
    <div class="row">
      <p>"The case that this browser had saved can’t be read, so this is an example."</p>
      <p>"Your next change will replace it."</p>
      <button class="small" on.click={filing.save_unreadable_case()}>"Download it"</button>
    </div>
  </div>
}

view CurrentScreen() {
  match screens.current {
    :facts => <CaseForm/>
    _ if desk.case.items.is_empty() => <NoItems/>
    :replay => <Replay/>
    :orders => <EveryOrder/>
    :letter => <LetterPage/>
  }
}

view NoItems() {
  <div class="empty">
    <h2>"There is nothing to settle yet"</h2>
    <p>"This case has no damaged items."</p>
    <button class="primary" on.click={screens.jump_to(:facts)}>"Enter the items"</button>
  </div>
}

view TopBar() {
  <header class="top-bar">
    <p class="name"><Icon name={icons.scale}/>"Settlement Replay"</p>
    <tabs.Tabs
      id="screens"
      class="screens"
      aria-label="Screens"
      items={Screen.all}
      selected={screens.current}
      on.select={screens.show(value)}
    >
      view label(screen) { {screen.title} }
    </tabs.Tabs>
    <CaseTools/>
  </header>
}
