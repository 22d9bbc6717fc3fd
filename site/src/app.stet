import site
import widgets/dialog
import widgets/toasts
import ./legs_step { LegsStep }
import ./seat_step { SeatStep }
import ./session
import ./shelf_step { ShelfStep }
import ./sit_step { SitStep }
import ./steps { StepList }

const config = site.Config { base: "./" }

// Whatever any handler saves goes through `hall_changes.apply`.
claim never uses Storage.set except [session.try_to_save]

// A sitter is only forgotten once that has been confirmed.
claim before session.try_to_save(change) {
  change is not :forget(_, _, _) or dialog.confirm returned true
}

view Page() {
  <div class="page">
    <header class="masthead">
      <p class="title">"Finding a Comfortable Seat"</p>
      <StepList/>
      <button class="small screen-only" on.click={session.start_over()}>"New sitter"</button>
    </header>
    <main key={steps.current}>
      <hgroup>
        <h1 tabindex="-1" autofocus>{steps.current.heading}</h1>
        <p>{steps.current.lead}</p>
      </hgroup>
      <StorageWarning/>
      match steps.current {
        :legs => <LegsStep/>
        :shelf => <ShelfStep/>
        :sit => <SitStep/>
        :seat => <SeatStep/>
      }
    </main>
    <footer>
      "This is a fitting guide, and not medical advice. Don’t sit through sharp pain, and see a doctor "
      "about pain or numbness that lasts. Your answers stay in this browser."
    </footer>
    <dialog.ConfirmDialog/>
    <toasts.ToastList/>
  </div>
}

// Losing a fitting matters more than losing most settings, since it holds the reports of pain.
view StorageWarning() {
  if session.is_unreadable {
    <p class="alert warning" role="alert">
      "Your saved fitting couldn’t be read, so this is a fresh one. Please state any injuries again, "
      "count the shelf again, and skip any setup that hurt before."
    </p>
  }
  if session.has_save_failed {
    <p class="alert warning" role="alert">
      "This browser couldn’t save your answers. They’ll be forgotten when the page is closed or reloaded."
    </p>
  }
}
