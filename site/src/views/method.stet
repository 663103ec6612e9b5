// The small print under the table.
pub view Method() {
  <footer>
    <p>
      <b>"What counts. "</b>
      "Letters, punctuation and spaces all take time to read, and a line break counts as a space. "
      "Tags such as <i> don't count. Speed is characters a second."
    </p>
    <p>
      <b>"Who gets the silence. "</b>
      "It goes first to the cues that it can cure, and never to two. "
      "A cue lingers rather than starting early, unless a neighbor needs that time."
    </p>
    <p>
      <b>"Where your work is. "</b>
      "It's kept in this browser and sent nowhere. "
      "There is room for one film, so copy your cues out before you paste in the next."
    </p>
  </footer>
}
