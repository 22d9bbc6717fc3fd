import site
import widgets/dialog
import widgets/toasts
import ./backlog { Backlog }
import ./commands
import ./hall_step { HallStep }
import ./hall_store
import ./legs_step { LegsStep }
import ./renaming { RenameDialog }
import ./seat_step { SeatStep }
import ./session
import ./shelf_step { ShelfStep }
import ./sit_step { SitStep }
import ./sitter_bar { SitterBar }
import ./steps { Onward, StepList }
import ./tab_store

const config = site.Config { base: "./" }

// Whatever any handler saves goes through `hall_changes.apply`, but for the time of the save and
// what a tab remembers for itself.
claim never uses Storage.set except [commands.try_to_save, tab_store.remember_tab]

// Forgetting, starting again and putting everything back only happen once they've been confirmed.
claim never uses Backlog.add except [commands.try_to_save]

claim before commands.try_to_save(change) {
  change is not :forget(_, _, _) | :start_again(_, _) | :put_everything_back
    or dialog.confirm returned true
}

view Page() {
  <div class="page">
    <header class="masthead">
      <p class="title">"Finding a Comfortable Seat"</p>
      <StepList/>
    </header>
    <SitterBar/>
    <main key={(steps.current, session.sitter_id)}>
      <hgroup>
        <h1 tabindex="-1" autofocus>{steps.current.heading}</h1>
        <p>{steps.current.lead}</p>
      </hgroup>
      <StorageWarning/>
      match steps.current {
        :hall => <HallStep/>
        _ if session.sitter is none => <Forgotten/>
        :legs => <LegsStep/>
        :shelf => <ShelfStep/>
        :sit => <SitStep/>
        :seat => <SeatStep/>
      }
    </main>
    <footer>
      "This is a fitting guide, and not medical advice. Don’t sit through sharp pain, and see a doctor "
      "about pain or numbness that lasts. Your answers stay in this browser."
    </footer>
    <RenameDialog/>
    <dialog.ConfirmDialog/>
    <toasts.ToastList/>
  </div>
}

view Forgotten() {
  <section class="plate advice impasse">
    <h2>"This sitter has been forgotten"</h2>
    <p>"Their answers have been erased. Choose someone from the list, or add a new sitter."</p>
    <Onward to={:hall}>"Go to the hall"</Onward>
  </section>
}

// Losing a fitting matters more than losing most settings, since it holds the reports of pain.
view StorageWarning() {
  if hall_store.is_unreadable {
    <p class="alert warning" role="alert">
      "The saved sitters couldn’t be read, so the hall starts afresh. Please state any injuries again, "
      "count the shelf again, and skip any setup that hurt before."
    </p>
  }
  if hall_store.has_save_failed {
    <p class="alert warning" role="alert">
      "This browser couldn’t save your answers. They’ll be forgotten when the page is closed or reloaded."
    </p>
  }
}
