# A sample edition for rehearsing crashes. Its commands only touch files in this folder, and the
# top of desk.sh says how to make them hang, fail or go blind.
edition: The Evening Courier (rehearsal)
limit: 1m

step: gather-pages
  do: sh desk.sh do
  undo: sh desk.sh undo
  probe: sh desk.sh probe

step: bill-advertisers
  do: sh desk.sh do
  undo: sh desk.sh undo
  probe: sh desk.sh probe

step: place-ads
  after: gather-pages bill-advertisers
  do: sh desk.sh do
  undo: sh desk.sh undo
  probe: sh desk.sh probe

step: post-web-edition
  after: gather-pages
  do: sh desk.sh do
  undo: sh desk.sh undo
  probe: sh desk.sh probe

step: fill-plate-room
  after: place-ads
  do: sh desk.sh do
  undo: sh desk.sh undo
  probe: sh desk.sh probe

step: release-plates
  after: fill-plate-room
  do: sh desk.sh do
  irreversible: yes
  probe: sh desk.sh probe

step: call-trucks
  after: release-plates
  do: sh desk.sh do
  undo: sh desk.sh undo
  probe: sh desk.sh probe
