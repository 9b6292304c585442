// A lookup's icon, alone or in a ring that shows how its call is going.
import icons { Icon }
import ../rules/lookups { Lookup }
import ../words/story { LookupState }

pub view LookupIcon(lookup: Lookup) {
  match lookup {
    :flood => <Icon name={icons.waves}/>
    :building => <Icon name={icons.house}/>
    :claims => <Icon name={icons.file_clock}/>
  }
}

pub view LookupMark(lookup: Lookup, state: LookupState, progress: F64 = 0.0, ...span) {
  <span class="lookup-mark is-{state.name}" style.--progress="{progress * 100.0}%" ...>
    <LookupIcon lookup={lookup}/>
  </span>
}
