// One question in a report.
import ../../share/ratings { Tally, score_text }
import ../../src/reports { QuestionResult }
import ./score_plot { PlotLegend, ScorePlot }
import ./wording { BandBadge, standing_sentence }

const few_answers = 10

pub view QuestionCard(outcome: QuestionResult, tally: Tally, axis_start: Int) {
  <article class="card stack" id={outcome.question.name}>
    <div class="heading">
      <hgroup>
        <h2>{outcome.question.label}</h2>
        <p>"“{outcome.question.wording}”"</p>
      </hgroup>
      <p class="score">{score_text(outcome.score)}</p>
    </div>
    if outcome.standing is some(found) {
      <div class="row standing">
        <BandBadge band={found.band}/><span>{standing_sentence(found)}</span>
      </div>
    }
    <div class="figures">
      if outcome.standing is some(found) {
        <div class="among">
          <ScorePlot score={outcome.score} found={found} start={axis_start}/>
          <PlotLegend found={found}/>
        </div>
      }
      <AnswerBars tally={tally}/>
    </div>
    if tally.answers() < few_answers {
      <small class="caution muted">
        "With so few answers, one student can move this average a long way."
      </small>
    }
  </article>
}

// How the course's own students answered, from 5 down to 1.
view AnswerBars(tally: Tally) {
  <figure class="answers">
    for i, count in reverse tally.counts() key i {
      <div role="img" aria-label="{count} answered {i + 1}">
        <span class="muted">"{i + 1}"</span>
        <span class="track">
          <span class="bar" style.width="{100 * count / tally.answers()}%"></span>
        </span>
        <span class="count">{count.with_commas()}</span>
      </div>
    }
    <figcaption class="muted">
      "{tally.answers().with_noun("answer", "answers")}, where 5 is best"
    </figcaption>
  </figure>
}
