import widgets/dialog
import widgets/toasts
import widgets/tooltips
import ./charts/growth_chart { GrowthChart }
import ./charts/ribbon_chart { RibbonChart }
import ./forms/open_form { OpenForm }
import ./masthead { Masthead }
import ./panels/coats { Coats }
import ./panels/cousins { Cousins }
import ./panels/keeping { Keeping }
import ./panels/sidebar { Sidebar }
import ./scene/scene { Scene, SceneKey }
import ./state/saved
import ./state/unread
import ./timeline { Timeline }

// What's saved changes only by an edit that the rules have passed, or as a whole.
claim never uses Storage.set except [
  saved.apply,
  saved.replace_with,
  saved.undo_last,
  saved.redo_last,
  unread.erase,
]

// Text that couldn't be read is erased only once the person has agreed.
claim before unread.erase() { dialog.confirm returned true }

view Page() {
  <main>
    <Masthead/>
    <div class="stage">
      <div class="sheet theater">
        <Scene/>
        <Timeline/>
        <SceneKey/>
      </div>
      <Sidebar/>
    </div>
    if not saved.family.children.is_empty() { <RibbonChart/> }
    <GrowthChart/>
    <Cousins/>
    <Coats/>
    <Keeping/>
    <OpenForm/>
    <dialog.ConfirmDialog/>
    <toasts.ToastList/>
    <tooltips.Tooltips/>
  </main>
}
