view Page() {
  <main class="flow"><h1>"The King Orders Soup"</h1></main>
}
