// The list that the volunteer is looking at.
import ./archive/archive
import ./rules/leads { promoted }

pub live all_packages = archive.made_up_packages()
pub live listed = @all_packages
pub live top_leads = promoted(@listed)
