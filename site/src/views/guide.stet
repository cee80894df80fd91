// How the plants work, and how to keep them.
import icons { Icon }
import widgets/dialog
import widgets/shortcuts

import ../commands
import ../rules/air { carbon_in_a_breath }
import ../rules/garden { trials_a_season }
import ../rules/plant { weeks_to_flower }
import ../rules/record { Growth }
import ./rosette { Specimen }

table cause(growth: Growth) -> Str {
  :plump    => "It made all the sugar that it needs, and came to no harm."
  :stunted  => "Too little sugar, for want of light or of night air."
  :scorched => "Strong sun fell on an empty store."
  :floppy   => "A third or more of its carbon came by day."
  :soggy    => "The soil was sodden for most of the week."
  :parched  => "It was thirsty for a day and a half or more."
}

pub view Guide(on.close) {
  <dialog.Dialog class="guide" aria-labelledby="guide-title" on.close={on.close()}>
    <header>
      <h2 id="guide-title">"How it works"</h2>
      <button class="ghost icon" aria-label="Close" on.click={on.close()}>
        <Icon name={icons.x}/>
      </button>
    </header>
    <div class="cycle">
      <section>
        <h3 class="of-carbon"><Icon name={icons.moon}/>"By night"</h3>
        <p>
          "Open pores lose water, and lose least in the dark. So that's when these plants breathe, and they store the carbon as acid. A wider window fills the store faster, but lets in frost and dry wind."
        </p>
      </section>
      <section>
        <h3 class="of-sugar"><Icon name={icons.sun}/>"By day"</h3>
        <p>
          "The pores shut, and each ray of light takes one carbon from the store. Six make a sugar. Choose a shade that lets the store last until evening, and no longer."
        </p>
      </section>
      <section>
        <h3 class="of-water"><Icon name={icons.droplet}/>"With water"</h3>
        <p>
          "Each plant decides when to open, from its own water and the air. Given plenty, Turncoat and Tippler breathe by day instead, and grow fast and floppy."
        </p>
      </section>
    </div>
    <h3>"Reading the leaves"</h3>
    <p>
      "Every week leaves its mark on five new leaves. A plant flowers after {weeks_to_flower} plump weeks."
    </p>
    <ul>
      for growth in Growth.all {
        <li class={growth.name}>
          <Specimen kind={:turncoat} growth={growth}/>
          <span><strong>{growth.title}</strong>{cause(growth)}</span>
        </li>
      }
    </ul>
    <h3>"Breathing on a plant"</h3>
    <div class="cycle breaths">
      <p>
        "“Breathe on it” offers the chosen plant {carbon_in_a_breath} carbon, on top of what the window brings. It arrives in the next hour that passes, and costs no water."
      </p>
      <p>
        "Like any carbon, it needs open pores and room in the store. What the plant can't take in that hour is lost."
      </p>
      <p>
        "Each plant can have one breath a night, while the clock says 18:00 to 05:00. An unused one isn't carried over."
      </p>
    </div>
    <h3>"Trying a week"</h3>
    <div class="cycle trials">
      <p>
        "“Try this week” shows how the week would end for all four if the controls stayed as they stand. No time passes, and no plant is touched. Move across its chart to see any hour in the cutaway."
      </p>
      <p>
        "A result goes out of date when you change that plant's watering or shade, water it by hand, breathe on it, or move the window. Putting a control back before an hour has passed undoes that change's mark."
      </p>
      <p>
        "You have {trials_a_season} trials a season. The latest is kept until its week ends, and reopening it is free. So is trying again while none of its results is out of date."
      </p>
    </div>
    <div class="wide-only">
      <h3>"Keys"</h3>
      <shortcuts.Sheet class="keys" commands={commands.commands}/>
    </div>
  </dialog.Dialog>
}
