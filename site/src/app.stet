import widgets/tooltips
import ./dining { Dining }

view Page() {
  <main><Dining/></main>
  <tooltips.Tooltips/>
}
