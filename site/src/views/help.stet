import widgets/dialog
import widgets/shortcuts
import ../rules/verdicts
import ../rules/wording
import ../state/commands

pub view Help(on.close) {
  <dialog.Sheet side={:right} aria-label="How it works" on.close={on.close()}>
    <div class="stack">
      <header class="row">
        <h2>"How it works"</h2>
        <button class="end" on.click={on.close()}>"Close"</button>
      </header>
      <p>
        "Paste the readings, set your company's rules, and paint the welds, the corrosion and any readings that you doubt. Then tick the groups to sleeve, and print the review sheet."
      </p>
      <p>
        <strong>"Pit depths. "</strong>
        "If the crew used a pit gauge, paste its sheet as Pit depth. Write 0 where there's no pit, since an empty cell is a missing reading. The page then shows the wall left, which is the nominal wall less the depth. Changing the nominal wall keeps every depth."
      </p>
      <p>
        <strong>"Weld or Long seam? "</strong>
        "Use Weld for a girth weld, or any other that a sleeve must not end on. Use Long seam for the pipe's own lengthwise seam, which an end may cross, even where it couldn't be read. A thin or doubtful reading on it still bars an end. Long seam that goes all the way round counts as Weld."
      </p>
      <p>
        <strong>"Merging. "</strong>
        "Two groups merge if the gap between them is within both distances, measured between their boxes and across the top seam. The larger box may then reach others, so this repeats."
      </p>
      <p>
        <strong>"Profiles. "</strong>
        "Each column shows the thinnest trusted reading in the group's box. If a reading there is missing or doubtful, that's only an upper limit."
      </p>
      <p>
        <strong>"Safe pressures. "</strong>
        "Enter the yield strength and the operating pressure, and each group is assessed by ASME B31G's effective-area method. It fails if its safe pressure is below the operating pressure, or its loss is {verdicts.severe_loss}% or more. Otherwise it's unproven if it has a doubt, which puts ≤ on the figure: {wording.every_doubt}. This covers only blunt metal loss under internal pressure."
      </p>
      <p>
        <strong>"Sleeves. "</strong>
        "Both ends stay the margin away from every group, and the clearance away from the grid's ends, every weld, every column that has no readings and every column with an unsound cell. That's one that's thin, missing or doubtful, and isn't painted as corrosion. The layout covers as many ticked groups as it can, with the least steel."
      </p>
      <shortcuts.Sheet commands={commands.all}/>
    </div>
  </dialog.Sheet>
}
