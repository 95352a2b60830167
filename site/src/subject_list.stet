// The host's list of subjects.
import icons { Icon }
import ../../src/subjects

pub view SubjectList(game_id: Text) {
  live waiting = Server.subjects.list(game_id)

  <div class="card stack">
    <hgroup>
      <h2>"Subjects"</h2>
      <p>
        "Only you can see these. When they run out, or the guesser has seen the next one, the deck deals a surprise."
      </p>
    </hgroup>
    if @waiting is some(listed) and not listed.is_empty() {
      <ol class="list subjects" tabindex="-1">
        for subject in listed {
          <li>
            <div><span>{subject.text}</span></div>
            <button
              class="ghost icon small"
              aria-label="Remove {subject.text}"
              on.click={await Server.subjects.remove(game_id, subject.id)}
            >
              <Icon name={icons.x}/>
            </button>
          </li>
        }
      </ol>
    }
    <form
      class="row"
      on.submit={
        await Server.subjects.add(game_id, form)
        form.reset()
      }
    >
      <div>
        <input
          name="subject"
          aria-label="New subject"
          placeholder="A parrot"
          autocomplete="off"
          required
        />
      </div>
      <button>"Add"</button>
    </form>
  </div>
}
