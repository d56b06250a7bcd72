import icons { Icon }
import widgets/tabs
import widgets/toasts
import widgets/tooltips
import ./appeal { Appeal }
import ./clothes { Garment }
import ./competition { Competition }
import ./download
import ./file_bar { FileBar }
import ./groups { AgeGroups, Depots }
import ./headline { AskForFile, Headline }
import ./ledger { Ledger }
import ./loaded
import ./presses
import ./session
import ./shortage_grid { ShortageGrid }
import ./size_chart { SizeChart }
import ./summary { Summary }
import ./trial_form { TrialForm }
import ./plan

// The page has just one plan. No view can make another for a filter, or change a copy of that one.
// A download makes its own, without the trials, and gives out only its text. A handover
// during a trial is checked without them too, and that gives out only a yes or a no.
claim never uses plan.Plan.new except [session.match_drive, download.text, loaded.wait_alike]
claim never uses plan.Plan.promise except [session.match_drive, download.text, loaded.wait_alike]
claim never uses plan.Plan.exchange except [session.match_drive, download.text, loaded.wait_alike]

view Page() {
  <header class="masthead">
    <TopBar/>
    if session.needs_file { <AskForFile/> } else { <Headline garment={session.filter.garment}/> }
  </header>
  <presses.Area>
    <main>
      <FileBar/>
      if not session.needs_file { <Dashboard/> }
    </main>
    <Method/>
  </presses.Area>
  <toasts.ToastList/>
  <tooltips.Tooltips/>
}

view TopBar() {
  live title = match session.source {
    :invented(number) => "invented drive no. {number}"
    :file => session.file_name else "no file loaded"
  }

  <div class="top-bar">
    <p class="wordmark"><strong>"Coats That Fit"</strong><span>"Ulaanbaatar · {@title}"</span></p>
    if not session.needs_file {
      <tabs.Tabs
        id="garments"
        aria-label="Garment"
        items={Garment.all}
        selected={session.filter.garment}
        on.select={session.choose(session.filter.with_garment(value))}
      >
        view label(garment) { {garment.title} }
      </tabs.Tabs>
    }
    // One button does both jobs, so that it keeps the focus.
    <button
      class="small"
      on.click={
        if session.is_invented { session.invent_another() } else { session.show_invented() }
      }
    >
      <Icon name={icons.dices}/>
      if session.is_invented { "Invent another drive" } else { "Back to the invented drives" }
    </button>
  </div>
}

view Dashboard() {
  <tabs.Panel id="garments" class="dashboard">
    <div class="track">
      <div class="pile groups">
        <AgeGroups filter={session.filter}/>
        <Depots filter={session.filter}/>
      </div>
    </div>
    <div class="pile charts">
      <section class="panel">
        <Summary filter={session.filter}/>
        <ShortageGrid filter={session.filter}/>
        <SizeChart filter={session.filter}/>
      </section>
      <Competition filter={session.filter}/>
    </div>
    <div class="pile asks">
      <Appeal filter={session.filter}/>
      <TrialForm filter={session.filter}/>
    </div>
    <Ledger/>
  </tabs.Panel>
}

view Method() {
  <footer class="method">
    <section>
      <h2>"What fits"</h2>
      <p>
        "A garment fits if it's the size that was asked for or one larger, and at least as warm. A deel is the long, lined Mongolian robe."
      </p>
    </section>
    <section>
      <h2>"Who's served first"</h2>
      <p>
        "Urgent requests come first, and then the rest in order of arrival. People move up a size when that makes room for someone else, so no other plan could meet more requests"
        if not session.is_invented {
          " without taking back what's been handed over. That stays with its request, even if someone urgent waits"
        }
        "."
      </p>
    </section>
    <section>
      <h2>"What's real"</h2>
      <p>
        if session.is_invented {
          "Only the districts are. Every request and donation is invented by this page, so please don't send these appeals out as real ones."
        } else {
          "The requests and donations come from your file. A donation that you try here isn't real, and is left out of the download."
        }
      </p>
    </section>
  </footer>
}
