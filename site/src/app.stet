// Can I Drop This Course: the page's frame, and the order of its parts.
import widgets/toasts
import ./session
import ./views/later_terms { LaterTerms }
import ./views/next_steps { NextSteps }
import ./views/no_answer { NoAnswer }
import ./views/questions { Questions }
import ./views/replacements { Replacements }
import ./views/this_term { ThisTerm }
import ./views/verdict { VerdictCard }
import ./views/who { Who }

view Page() {
  <header class="top"><h1>"Can I drop this course?"</h1></header>
  <main class="guide">
    <Who/>
    <div class="questions"><Questions/></div>
    <div class="findings" id="answer">
      if session.answer is some(answer) {
        <VerdictCard answer={answer} kept={session.kept_plan}/>
        <ThisTerm answer={answer}/>
        <LaterTerms answer={answer} kept={session.kept_plan}/>
        <Replacements answer={answer} kept={session.kept_plan}/>
        <NextSteps answer={answer}/>
      } else {
        <NoAnswer question={session.asked}/>
      }
    </div>
  </main>
  <toasts.ToastList/>
}
