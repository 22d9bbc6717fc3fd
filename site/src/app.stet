import widgets/dialog
import ./legs_step { LegsStep }
import ./seat_step { SeatStep }
import ./shelf_step { ShelfStep }
import ./sit_step { SitStep }
import ./steps { StepList }

view Page() {
  <div class="page">
    <header class="masthead">
      <p class="title">"Finding a Comfortable Seat"</p>
      <StepList/>
    </header>
    <main key={steps.current}>
      <hgroup>
        <h1 tabindex="-1" autofocus>{steps.current.heading}</h1>
        <p>{steps.current.lead}</p>
      </hgroup>
      match steps.current {
        :legs => <LegsStep/>
        :shelf => <ShelfStep/>
        :sit => <SitStep/>
        :seat => <SeatStep/>
      }
    </main>
    <dialog.ConfirmDialog/>
  </div>
}
