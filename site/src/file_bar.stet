// Takes a drive out as a file.
import browser
import icons { Icon }
import ./download
import ./session

pub view FileBar() {
  <section class="panel file-bar" aria-label="The drive's file">
    <div class="row">
      <button class="small" on.click={download_drive()}>
        <Icon name={icons.download}/>"Download the drive"
      </button>
    </div>
  </section>
}

fn download_drive() {
  name = "invented-drive-{session.number}.csv"
  Files.download(Files.from_bytes(name, "text/csv;charset=utf-8", download.text(session.sheet)))
}
