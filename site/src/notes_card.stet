// The notes between agents and engineers, which look unlike anything that a customer sees.
import icons { Icon }
import ../../src/notes
import ../../src/notes { ShownNote }
import ../../src/state { NoteKind }
import ./conversation { Post }

pub view NotesCard(number: Int, shown: [ShownNote]) {
  <section class="card stack notes" aria-label="Internal notes">
    <hgroup>
      <h2><Icon name={icons.lock}/> "Internal notes"</h2>
      <p>"For agents and engineers. The customer never sees these."</p>
    </hgroup>
    if not shown.is_empty() {
      <ol class="timeline">
        for i, note in shown key i {
          <Post author={note.author} at={note.at} text={note.text} tag={tag_for(note.kind)}/>
        }
      </ol>
    }
    <form
      on.submit={
        await Server.notes.add(number, form)
        form.reset()
      }
    >
      <div>
        <textarea name="text" aria-label="Note" placeholder="Write a note" required></textarea>
      </div>
      <div class="row"><button class="end">"Add note"</button></div>
    </form>
  </section>
}

table tag_for(kind: NoteKind) -> Str? {
  :plain    => none
  :question => "To the engineers"
  :finding  => "Finding"
}
