// Chooses the words that are used for someone, such as "aunt" or "uncle".
import ../kinship/words { Gender }

pub view GenderChips(chosen: Gender, on.choose: Gender) {
  <div class="chips" role="group" aria-label="Pronoun">
    for gender in Gender.all {
      <button type="button" aria-pressed={gender == chosen} on.click={on.choose(gender)}>
        {gender.pronoun}
      </button>
    }
  </div>
}
