import ./views/board { Board }

view Page() {
  <div class="observatory dark">
    <header><h1>"Arrange a Meteor Shower"</h1></header>
    <main><Board/></main>
  </div>
}
