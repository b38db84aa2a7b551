# The sample edition's commands: sh desk.sh do|undo|probe. The runner names the step in
# $EDITION_STEP. Each do and undo that takes effect adds a line to the file diary.
#
# To rehearse trouble, make one of these files here, and remove it to end the trouble:
#   hang-STEP    its do stops halfway until the file is gone
#   fail-STEP    its do and its undo fail before they change anything
#   blind-STEP   its probe can't tell
# $PACE is how many seconds a do or an undo takes, which is 1 unless you set it.
set -eu
work=$1
step=$EDITION_STEP

halfway() {
  while [ -e "hang-$step" ]; do sleep 0.1; done
}

# What the step leaves. billing and press-orders are ledgers, so a repeat would bill or print twice.
case $step in
  gather-pages) product=pages ;;
  place-ads) product=laid-out ;;
  post-web-edition) product=web ;;
  call-trucks) product=trucks ;;
  fill-plate-room) product=plate-room ;;
  bill-advertisers) product=billing ;;
  release-plates) product=press-orders ;;
esac

# Most steps build their product aside and rename it, so it's there whole or not at all.
build() {
  draft=.$product.draft
  rm -rf "$draft"
  mkdir "$draft"
  case $step in
    gather-pages)
      for page in 1-front 2-city 3-business 4-sports; do
        echo "The Evening Courier, page $page" > "$draft/$page.txt"
      done ;;
    place-ads)
      for page in pages/*; do
        { cat "$page"; echo "[ad] Hartley's Hardware"; } > "$draft/${page#pages/}"
      done ;;
    post-web-edition) cat pages/* > "$draft/index.txt" ;;
    call-trucks) echo "Six trucks to the dock at 01:30" > "$draft/order.txt" ;;
  esac
  halfway
  sync "$draft"/* "$draft"
  mv "$draft" "$product"
}

do_step() {
  case $step in
    bill-advertisers) halfway; echo "charge Hartley's Hardware 400" >> billing ;;
    release-plates) halfway; echo "burn plates:" $(ls plate-room) >> press-orders ;;
    # Pages go one at a time, so if this is cut off, its probe can't tell.
    fill-plate-room)
      mkdir -p plate-room
      cp laid-out/[12]-* plate-room
      halfway
      cp laid-out/[34]-* plate-room
      sync plate-room/* ;;
    *) build ;;
  esac
}

undo_step() {
  case $step in
    bill-advertisers) echo "refund Hartley's Hardware 400" >> billing ;;
    *) rm -rf ".$product.draft"; mv "$product" ".$product.draft"; rm -r ".$product.draft" ;;
  esac
}

probe_step() {
  if [ -e "blind-$step" ]; then
    echo "the server isn't answering"
  elif [ ! -e "$product" ]; then
    echo not-done
  elif [ "$step" = bill-advertisers ] && ! tail -n 1 billing | grep -q '^charge'; then
    echo not-done
  elif [ "$step" = fill-plate-room ] && ! diff -r laid-out plate-room; then
    echo "the plate room has $(ls plate-room | wc -l) of 4 pages"
  else
    echo done
  fi
}

if [ "$work" = probe ]; then
  probe_step
  exit
fi

if [ -e "fail-$step" ]; then
  echo "$step: failing, because there's a file named fail-$step" >&2
  exit 1
fi

sleep "${PACE:-1}"
"${work}_step"
echo "$work $step" >> diary

# The runner takes an exit code of 0 to mean that the work would outlast a power cut.
if [ -e "$product" ]; then sync "$product"; fi
sync .
echo "$step: $work complete"
