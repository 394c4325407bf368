import widgets/tooltips
import ./reunion
import ./views/desk { Desk }

view Page() {
  <div class="app light">
    <header class="masthead">
      <p class="eyebrow">{reunion.title}</p>
      <h1>"Who Writes " <em>"to"</em> " Whom"</h1>
      <p class="muted">"A letter for everyone in the class, from someone who knew them."</p>
    </header>
    <main><Desk/></main>
    <tooltips.Tooltips/>
  </div>
}
