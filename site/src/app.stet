import ./views/manual_pages { ManualPages }
import ./workshop

view Page() {
  <div class="page">
    <header class="masthead">
      <hgroup>
        <h1>"Fossil Gluing Order"</h1>
        <p>{workshop.work.title}</p>
      </hgroup>
    </header>
    <main><ManualPages/></main>
  </div>
}
