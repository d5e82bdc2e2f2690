// A figure in the working, which lights up its sources when it's touched.
import ./spotlight
import ./step { Term }

pub view Chip(term: Term) {
  <button
    class="plain chip"
    data-glow={spotlight.glow(term.figure).name}
    aria-pressed={spotlight.pinned == term.figure}
    on.pointerenter={spotlight.point_at(term.figure)}
    on.pointerleave={spotlight.point_at(none)}
    on.click={spotlight.toggle(term.figure)}
  >
    {term.text}
  </button>
}
