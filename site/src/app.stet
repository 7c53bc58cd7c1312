import widgets/dialog
import widgets/shortcuts
import widgets/toasts
import widgets/tooltips
import ./desk/desk { Desk }
import ./forms/clip_dialog { ClipDialog }
import ./forms/product_dialog { ProductDialog }
import ./forms/settings_dialog { SettingsDialog }
import ./help { HelpDialog }
import ./phone/phone { Preview }
import ./state/editor
import ./state/saving
import ./timeline/timeline { Timeline }
import ./top_bar { TopBar }

view Page() {
  var listener = shortcuts.Listener()

  <div
    class="studio dark"
    on.keydown={if @listener.press(event, help.commands) is some(chosen) { help.run(chosen) }}
  >
    <TopBar/>
    if saving.is_unreadable {
      <p class="alert warning" role="alert">
        "The show that was saved here couldn't be read, so this is the sample."
      </p>
    }
    <main>
      <section class="panel timeline" aria-label="Timeline"><Timeline/></section>
      <aside id="preview" aria-label="Phone preview"><Preview/></aside>
      <section class="panel desk"><Desk/></section>
    </main>
    <OpenDialog/>
    <dialog.ConfirmDialog/>
    <toasts.ToastList/>
    <tooltips.Tooltips/>
  </div>
}

view OpenDialog() {
  subject = editor.subject else return

  match subject {
    :new_clip(entered) => <ClipDialog key={entered.id} initial={entered} is_new={true}/>
    :clip(entered) => <ClipDialog key={entered.id} initial={entered} is_new={false}/>
    :new_product(entered) => <ProductDialog key={entered.id} initial={entered} is_new={true}/>
    :product(entered) => <ProductDialog key={entered.id} initial={entered} is_new={false}/>
    :settings(entered) => <SettingsDialog initial={entered}/>
    :help => <HelpDialog/>
  }
}
