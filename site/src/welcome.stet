// What a visitor sees first.
import icons { Icon }
import ../../share/printing
import ../../share/printing { Settings }
import ./drawings { SheetDrawing }
import ./sign_in { SignInForm }

const flipped = Settings { binding: :left, flip_edge: :long_edge, stacking: :cover_on_top }

pub view Welcome() {
  <main class="welcome">
    <div class="stack">
      <p class="eyebrow"><Icon name={icons.book_open}/> "Booklet Desk"</p>
      <h1>"My booklet came out wrong"</h1>
      <p class="lead">
        "Pages out of order, or upside down? Tell us the page numbers on the top sheet, and we'll work out which setting to change."
      </p>
      <SheetDrawing sheet={printing.top_sheet(8, flipped)}/>
    </div>
    <SignInForm/>
  </main>
}
