import ./views/lights { Glows }
import ./views/study { Study }

view Page() {
  <div class="page dark">
    <header class="masthead">
      <h1>"Boat Lights " <em>"After Dark"</em></h1>
    </header>
    <main><Study/></main>
    <Glows/>
  </div>
}
