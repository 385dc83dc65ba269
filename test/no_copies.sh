#!/bin/sh
# A copy of a campaign would award the same prizes again, so a caller that makes one mustn't compile.
set -e
mkdir -p tmp
trap 'rm -f tmp/caller.stet' EXIT

check_caller() {
  cat > tmp/caller.stet <<END
import giveaway { Campaign, Entry, Outcome }

pub fn handle($1, entry: Entry) -> Outcome {
  $2 campaign = campaigns.get("spring") else return :closed
  campaign.enter(entry)
}
END
  stet check tmp/caller.stet
}

# This one enters into the campaign that's in the map, and the next into a copy of it.
check_caller 'edit campaigns: Map<Text, Campaign>' edit
if check_caller 'campaigns: Map<Text, Campaign>' var; then
  echo "a caller that enters into a copy of its campaign was accepted" >&2
  exit 1
fi
