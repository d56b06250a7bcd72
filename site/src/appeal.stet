// The appeal for whoever is waiting in the filter, ready to copy or to download.
import browser
import icons { Icon }
import widgets/toasts
import ./clothes { Garment }
import ./filter { Filter }
import ./letter { Letter }
import ./session
import ./trial
import ./trial_form { TrialNotice, try_out }

pub view Appeal(filter: Filter) {
  var has_every_garment = false
  live written = letter.write(session.plan, filter, has_every_garment: @has_every_garment)

  <section class="panel appeal" id="appeal" tabindex="-1">
    <div class="heading">
      <h2>"The appeal"</h2>
      <label>
        <input type="checkbox" role="switch" checked={edit @has_every_garment}/>"Every garment"
      </label>
    </div>
    <TrialNotice garments={if @has_every_garment { Garment.all } else { [filter.garment] }}/>
    if @written is some(found) {
      <Poster written={found}/>
      <div class="row">
        <button class="primary" on.click={copy_text(found.as_text(session.source))}>
          <Icon name={icons.clipboard}/>"Copy the appeal"
        </button>
        <button on.click={Files.download(File([found.as_text(session.source)], "appeal.txt"))}>
          <Icon name={icons.download}/>"Download"
        </button>
        <button on.click={try_out(trial.answering(found))}>
          <Icon name={icons.sparkles}/>"Suppose it's answered"
        </button>
      </div>
    } else {
      <p class="all-met">
        <Icon name={icons.circle_check}/>"Nobody here is waiting, so there's nothing to ask for."
      </p>
    }
  </section>
}

view Poster(written: Letter) {
  <article>
    <h3>{written.title}</h3>
    <p>{written.opening}</p>
    if written.wider_need is some(words) { <p>{words}</p> }
    for section in written.sections {
      if written.sections.size > 1 { <h4>{section.garment.title}</h4> }
      <ul>
        for need in section.needs {
          <li>
            <strong>"{need.quantity.with_commas()}"</strong>
            " × {letter.describe(need)} "
            if need.urgent > 0 {
              <span class="badge danger">"{need.urgent.with_commas()} urgent"</span>
            }
          </li>
        }
      </ul>
    }
    for at, paragraph in written.closing key at { <p>{paragraph}</p> }
  </article>
}

action copy_text(text: Text) {
  skip if running

  if await Clipboard.write(text) {
    toasts.show("The appeal is copied.", kind: :success)
  } else {
    toasts.show("This browser wouldn't copy it. Download it instead.", kind: :error)
  }
}
