import ./charts/ribbon_chart { RibbonChart }
import ./panels/winter_panel { WinterPanel }
import ./scene/scene { Scene }
import ./timeline { Timeline }

view Page() {
  <main>
    <header class="masthead">
      <hgroup>
        <h1>"The Coat and Five Cousins"</h1>
        <p>"Who’ll fit which coat, winter after winter."</p>
      </hgroup>
    </header>
    <div class="stage">
      <div class="sheet theater">
        <Scene/>
        <Timeline/>
      </div>
      <div class="sheet sidebar"><WinterPanel/></div>
    </div>
    <RibbonChart/>
  </main>
}
