import ../desk

pub view Masthead() {
  <header>
    <h1>"Reading Time"</h1>
    <p class="film-title">{desk.film.title}</p>
  </header>
}
