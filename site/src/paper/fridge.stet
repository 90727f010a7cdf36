// The preview, which shows the open sheet just as it will be printed.
import ../family
import ../rules/layout { lay_out }
import ./pages { Pages }
import ./print_options { PrintOptions }

live layout = lay_out(family.book, family.sheet_index)

pub view Fridge() {
  <section class="fridge" aria-label="Preview">
    <div class="controls"><PrintOptions/></div>
    <div class="door">
      if @layout.pages.is_empty() {
        <p class="nothing-yet">"Your sheet will appear here once a phrase has a sign in it."</p>
      }
      <Pages layout={@layout}/>
    </div>
  </section>
}
