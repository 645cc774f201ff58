import site
import widgets/toasts { ToastList }
import widgets/tooltips { Tooltips }
import ./editing
import ./session
import ./views/editor { Editor, EnglishEditor }
import ./views/notices
import ./views/report { Report }
import ./views/sharing { Toolbar }
import ./views/tree { SentenceTree }
import ./views/trying { Trial }
import ./views/undo_controls

// The built page works from any folder.
const config = site.Config { base: "./" }

view Page() {
  <div
    class="page"
    on.keydown={undo_controls.hear_key(event)}
    on.beforeinput={undo_controls.hear_menu(event)}
  >
    <header class="masthead">
      <span class="logo" aria-hidden="true" lang="ar">"\{٦}"</span>
      <hgroup>
        <h1>"Plural Message Explorer"</h1>
        <p>"Paste an Arabic message, and read every sentence that's hiding in its braces."</p>
      </hgroup>
      <Toolbar/>
    </header>
    <main class="desk">
      <div class="side">
        <Editor/>
        <EnglishEditor/>
        if session.outcome is :reviewed(review) { <Report findings={review.findings}/> }
      </div>
      <div class="results">
        match session.outcome {
          :blank => <notices.Blank/>
          :unreadable(mistake) => <notices.Unreadable
            source={editing.sources.arabic}
            mistake={mistake}
          />
          :too_tangled => <notices.TooTangled/>
          :reviewed(review) => {
            <Trial review={review}/>
            <SentenceTree review={review}/>
          }
        }
      </div>
    </main>
    <Tooltips/>
    <ToastList/>
  </div>
}
