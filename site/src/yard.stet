// Every sample stem, cut for its best value.
import ./board
import ./desk
import ./harvest { Area }
import ./outline { Scale }
import ./stem_picture { Legend, Ruler, StemPicture }
import ./words

pub view Yard() {
  live scale = Scale.fitting(desk.profiles)

  <section class="panel yard" aria-label="Best cuts">
    <header>
      <hgroup><h2>"Best cuts"</h2><p>"Butts are on the left. Lengths are in meters."</p></hgroup>
      <Legend mill={desk.mill}/>
    </header>
    <div class="line"><div class="drawing"><Ruler scale={@scale}/></div></div>
    <ol>
      for i, cut in desk.stems key i {
        <li class="line">
          <span class="name">{cut.profile.stem.name}</span>
          <div class="drawing">
            <StemPicture
              mill={desk.mill}
              cut={cut}
              scale={@scale}
              marked={board.cell.map(cell => Area.of(cell))}
            />
          </div>
          <span class="value">{words.money(cut.value())}</span>
        </li>
      }
    </ol>
  </section>
}
