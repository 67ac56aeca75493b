import ./case { Case }

view Page() {
  <main>
    <h1>"The Glass Clockwork Safe"</h1>
    <Case/>
  </main>
}
