import ./legs_step { LegsStep }

view Page() {
  <div class="page">
    <header class="masthead">
      <p class="title">"Finding a Comfortable Seat"</p>
    </header>
    <main>
      <hgroup>
        <h1>"Sitting still doesn’t have to hurt"</h1>
        <p>"Give three measurements, and we’ll fit a seat to you from what’s on the shelf."</p>
      </hgroup>
      <LegsStep/>
    </main>
  </div>
}
