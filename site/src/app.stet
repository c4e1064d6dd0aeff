// Can I Drop This Course: the page's frame, and the order of its parts.
import icons { Icon }
import widgets/dialog
import widgets/toasts
import widgets/tooltips
import ./rules/answer { Answer }
import ./rules/keeping { if_kept }
import ./rules/question { Question }
import ./saved { Saved }
import ./session
import ./views/handbook { Handbook }
import ./views/later_terms { LaterTerms }
import ./views/next_steps { NextSteps }
import ./views/no_answer { NoAnswer }
import ./views/questions { Questions }
import ./views/replacements { Replacements }
import ./views/this_term { ThisTerm }
import ./views/timeline { Timeline }
import ./views/verdict { VerdictCard }
import ./views/who { Who }
import ./words { short_answer }

// A question is thrown away only by Reset or Erase, and put back only if she presses Undo.
claim never uses Saved.forget except [session.start_over]
claim before Saved.restore(_, _, _) { toasts.show_with_button returned true }

// A request is marked only by its tick, dated only by its field, and unmarked only once she has
// confirmed that.
claim never uses Question.mark_sent except [session.mark_sent]
claim never uses Question.date_mark except [session.date_mark]
claim before Question.unmark(_, _) { dialog.confirm returned true }

// Only these change what's stored. Four save by one of Saved's methods, and the last only removes.
claim never uses Storage.set except [
  session.change_for,
  session.show,
  session.save_record,
  session.start_over,
  session.remove_copies,
]

claim never uses session.remove_copies except [session.remove_unreadable_text]

const tagline = "A guide for international students at Alderwick, an invented college"

view Page() {
  <TopBar/>
  <main class="guide">
    <p class="tagline">{tagline}</p>
    <Who/>
    <div class="questions"><Questions/></div>
    <div class="findings" id="answer">
      if session.answer is some(answer) {
        <Findings answer={answer}/>
      } else {
        <NoAnswer question={session.asked}/>
      }
      <p class="small-print">
        "Alderwick College, its catalog and its rules are invented, and this isn't legal advice. "
        "For a real decision, ask your own international student office first. "
        "Every plan assumes that you pass your courses. What you enter stays in this browser."
      </p>
    </div>
  </main>
  <dialog.ConfirmDialog/>
  <toasts.ToastList/>
  <tooltips.Tooltips/>
}

// The bar stays in sight, so it repeats the verdict for someone who has scrolled away from it.
view TopBar() {
  var is_reading = false

  <header class="top">
    <h1>"Can I drop this course?"</h1>
    <p>{tagline}</p>
    if session.answer is some(answer) {
      <a class="pill" href="#answer" data-verdict={answer.verdict}>
        <span class="wide-only">"{answer.dropped.title}: "</span>
        {short_answer(answer)}
      </a>
    }
    <button class="ghost screen-only" aria-label="Rules and catalog" on.click={@is_reading = true}>
      <Icon name={icons.book_open}/>
      <span class="wide-only">"Rules and catalog"</span>
    </button>
  </header>
  if @is_reading { <Handbook on.close={@is_reading = false}/> }
}

view Findings(answer: Answer) {
  live keeping = if_kept(answer)

  <VerdictCard answer={answer} keeping={@keeping}/>
  <Timeline answer={answer}/>
  <ThisTerm answer={answer}/>
  <LaterTerms answer={answer} keeping={@keeping}/>
  <Replacements answer={answer} keeping={@keeping}/>
  <NextSteps answer={answer} keeping={@keeping}/>
}
