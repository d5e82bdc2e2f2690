import widgets/toasts
import widgets/tooltips
import ./accounts { Accounts }
import ./answer { Answer }
import ./chart { Chart }
import ./drag
import ./gauges { Gauges }
import ./inputs { Inputs, UnitSwitch }
import ./notebook
import ./sharing { BrowserCopier, Copier, CopyLink }
import ./spotlight
import ./sums { Sums }
import ./survey
import ./undo
import ./what_if { WhatIf }

with Copier = BrowserCopier {}

view Page() {
  // A figure that's removed from under the pointer never hears it leave, so the page listens too.
  <div
    class="page"
    on.mount={drag.listen()}
    on.keydown.escape={spotlight.clear()}
    on.pointerover={spotlight.point_at(none)}
  >
    <header class="masthead">
      <h1>"Water for the Last Strip"</h1>
      <p>"One sprinkler line, moved a strip at a time. How late can you start it?"</p>
      <div class="row">
        <button class="ghost small" disabled={notebook.is_example} on.click={undo.show_example()}>
          "Back to the example"
        </button>
        <CopyLink/>
        <UnitSwitch/>
      </div>
    </header>
    <Inputs/>
    <main>
      <Answer/>
      <Gauges>
        if survey.has_trials { <WhatIf/> }
      </Gauges>
      <Sums/>
      <Chart/>
      <Accounts/>
      <Assumptions/>
    </main>
    <toasts.ToastList/>
    <tooltips.Tooltips/>
  </div>
}

view Assumptions() {
  <section class="assumptions">
    <h2>"The soil model"</h2>
    <ul>
      <li>
        <strong>"Each strip is a bucket. "</strong>
        "It holds the soil's water storage times the root depth, and every strip starts the same. "
        "Soil moisture is how full it is: 100% is field capacity, and 0% is the wilting point."
      </li>
      <li>
        <strong>"The hay drinks steadily, "</strong>
        "day and night, for as long as there's water. It's stressed once it has used more than its "
        "usable share. There's no rain, so check again after any."
      </li>
      <li>
        <strong>"A set counts as the line arrives. "</strong>
        "Whatever doesn't fit in the bucket drains below the roots at once. After the last strip, "
        "the line's next move is back to the first."
      </li>
      <li>
        <strong>"A Sunday off stops the clock. "</strong>
        "Nothing is moved from midnight to midnight, so every later move is a day later. The strip "
        "under the line gets only its usual set."
      </li>
      <li>
        <strong>"With no cutting, keeping up means for good. "</strong>
        "A date is given only if no strip ever falls below the stress line, in any round. The soil "
        "is checked, and the line is started, at 6 am."
      </li>
      <li>
        <strong>"The water goes off before a cutting. "</strong>
        "You cut at 6 am, even on a Sunday off, and the dry days count back from then, Sundays too. "
        "A set is made only if the move that ends it is due by the time the water goes off. There "
        "are no part sets."
      </li>
      <li>
        <strong>"The plan ends at the cutting. "</strong>
        "A start is safe if no strip falls below the stress line up to and including the cutting. "
        "Nothing later counts, so the soil needs a new check after it."
      </li>
      <li>
        <strong>"The example is made up. "</strong>
        "It's alfalfa on silt loam in hot weather, under a wheel line that's moved morning and "
        "evening. Put in your own figures, and trust a shovel over any of them."
      </li>
    </ul>
  </section>
}
