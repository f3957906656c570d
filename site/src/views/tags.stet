// The small labels that name a facet or a group.
import icons { Icon }
import ../rules/facets { Kind }
import ../rules/files { File }
import ../rules/groups { Condition, Group }
import ../rules/packages { Outcome }

pub view KindIcon(kind: Kind) {
  match kind {
    :tool => <Icon name={icons.hammer}/>
    :helper => <Icon name={icons.puzzle}/>
    :symptom => <Icon name={icons.stethoscope}/>
  }
}

pub view Tag(condition: Condition) {
  <span class="tag"><KindIcon kind={condition.facet.kind}/>{condition.label()}</span>
}

pub view FileTag(file: File) {
  <span class="tag"><Icon name={icons.file_diff}/>{file.path}</span>
}

pub view GroupTags(group: Group) {
  <span class="group">
    for at, condition in group.conditions key at {
      if at > 0 { <span class="muted">" + "</span> }
      <Tag condition={condition}/>
    }
    for at, file in group.files key at {
      if at > 0 or not group.conditions.is_empty() { <span class="muted">" + "</span> }
      <FileTag file={file}/>
    }
  </span>
}

// The style sheet has this many colors for causes, after which they repeat.
pub const color_count = 10

pub view Swatch(color: Size) { <span class="swatch cause-{color % color_count}"></span> }

pub view OutcomeBadge(outcome: Outcome) {
  <span class="outcome {outcome.name}">{outcome.name}</span>
}
