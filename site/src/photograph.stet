// A dinner's portrait, mounted with its captions.
import ./captions { Caption }
import ./chronicle { Evening }
import ./family { Id }
import ./room { seat_width }
import ./scene { Scene }
import ./tableau
import ./wording

// With a `focus`, the others in the picture are faded.
pub view Photograph(evening: Evening, captions: [Caption], focus: Id? = none, ...figure) {
  live year = evening.dinner.year
  live width = max(8, evening.dinner.guests.size) * seat_width + 110
  live names = wording.listed(evening.dinner.guests.map(guest => guest.person.name))
  live label = "From left to right: {@names}"

  <figure class="photograph" data-year={@year} ...>
    <div class="print film-{@year / 10 * 10}">
      <Scene
        tableau={tableau.portrait(evening)}
        focus={focus}
        viewBox="{-@width / 2} -214 {@width} 330"
        aria-label={@label}
      />
      // A screen reader already has this from the picture.
      <p class="names" aria-hidden="true">{@label}</p>
      <span class="year">"{@year}"</span>
    </div>
    <figcaption>
      for caption in captions {
        <p class="note-{caption.note.name}">{caption.text}</p>
      }
    </figcaption>
  </figure>
}
