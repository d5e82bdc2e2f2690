// The working, in two columns of numbered steps.
import ./chips { Chip }
import ./notebook
import ./step { Step }

pub view Sums() {
  <section class="working" aria-label="The working">
    <p class="hint">
      "Touch a result to light up the figures that it came from. Drag a blue figure sideways to change it."
    </p>
    <Part title="Back from the last strip" from={0} to={notebook.sums.checks_from}/>
    <Part
      title="Can the line keep up?"
      from={notebook.sums.checks_from}
      to={notebook.sums.steps.size}
    />
  </section>
}

view Part(title: Str, from: Size, to: Size) {
  <div>
    <h2>{title}</h2>
    <ol>
      for index, shown in notebook.sums.steps[from..to] key shown.outcome.figure {
        <Sum number={from + index + 1} shown={shown}/>
      }
    </ol>
  </div>
}

view Sum(number: Int, shown: Step) {
  <li id="step-{number}" tabindex="-1" class.fails={shown.problem is not none}>
    <span class="step-number">"{number}"</span>
    <p class="sentence">{shown.sentence}</p>
    <p class="sum">
      for index, piece in shown.sum key index {
        match piece {
          :words(words) => "{words}"
          :term(term) => <Chip term={term}/>
        }
      }
      <span class="outcome">" {shown.sign()} " <Chip term={shown.outcome}/></span>
    </p>
    if shown.problem is some(problem) {
      <p class="problem"><strong>"This step fails. "</strong> {problem}</p>
    }
  </li>
}
