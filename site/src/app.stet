import ./desk
import ./screens/home { Home }
import ./screens/queue { Pairs }

view Page() {
  if desk.is_open {
    <main><Pairs/></main>
  } else if not desk.is_loading {
    <Home/>
  }
}
