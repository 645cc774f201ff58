// The message's source, and the field that it's pasted into.
import extra/code_view { CodeField }
import ../examples

pub var source: Text = examples.first

pub view Editor() {
  <section class="panel editor" aria-labelledby="editor-title">
    <header><h2 id="editor-title">"Message"</h2></header>
    <CodeField id="source" aria-label="Message source" value={edit @source}/>
  </section>
}
