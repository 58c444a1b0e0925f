// The screen for the sample stems: a list of them, and the one that's open.
import ./cut_list { CutList }
import ./desk
import ./outline { Scale }
import ./screens
import ./stem_fields { Defects, Taper }
import ./stem_picture { Legend, Ruler, StemPicture }
import ./words

pub view Stand() {
  <div class="stand">
    <section class="panel stems" aria-label="Sample stems">
      <header><h2>"Sample stems"</h2></header>
      <ul>
        for i, cut in desk.stems key i {
          <li>
            <button class="plain" aria-current={screens.stem == i} on.click={screens.open_stem(i)}>
              <span>
                <strong>{cut.profile.stem.name}</strong>
                <small>
                  "{words.meters(cut.profile.length())} m × {words.centimeters(cut.profile.diameters[0])} cm"
                </small>
              </span>
              {words.money(cut.value())}
            </button>
          </li>
        }
      </ul>
    </section>
    if screens.stem is some(index) { <OpenStem key={index} index={index}/> }
  </div>
}

view OpenStem(index: Size) {
  live cut = desk.stems[index]
  live scale = Scale.fitting([@cut.profile])

  <div class="open">
    <section class="panel portrait">
      <header><h2>{@cut.profile.stem.name}</h2><Legend mill={desk.mill}/></header>
      <Ruler scale={@scale}/>
      <StemPicture mill={desk.mill} cut={@cut} scale={@scale}/>
    </section>
    <div class="left"><Taper index={index} profile={@cut.profile}/></div>
    <div class="right">
      <Defects index={index} stem={@cut.profile.stem}/>
      <section class="panel cuts">
        <header><h2>"Best cuts: {words.money(@cut.value())}"</h2></header>
        <CutList mill={desk.mill} cut={@cut}/>
      </section>
    </div>
  </div>
}
