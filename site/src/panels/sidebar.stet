import widgets/tabs
import ../state/playhead { Mode }
import ../state/saved
import ./age_panel { AgePanel }
import ./first_steps { NextSteps, Welcome }
import ./winter_panel { WinterPanel }

pub view Sidebar() {
  <div class="sheet sidebar">
    if saved.family.children.is_empty() {
      <Welcome/>
    } else {
      <ModeTabs/>
      <NextSteps/>
    }
  </div>
}

view ModeTabs() {
  <tabs.Tabs
    id="mode"
    aria-label="How to line them up"
    items={Mode.all}
    selected={playhead.mode}
    on.select={playhead.set_mode(value)}
  >
    view label(mode) { {mode.label} }
  </tabs.Tabs>
  <tabs.Panel id="mode">
    match playhead.mode {
      :by_winter => <WinterPanel/>
      :by_age => <AgePanel/>
    }
  </tabs.Panel>
}
