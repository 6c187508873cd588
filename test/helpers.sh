# What the scripts share. Each reads this file while it's still in the folder that it starts in.

# Lists a picture's buildings and lamps, as in "house 48 96 2". A blank building has no fourth word.
squares() {
  sed -nE 's/^<use href="#(house|lamp)[0-9]?" x="([0-9]+)" y="([0-9]+)"\/>(<text[^>]*>([0-4]))?.*/\1 \2 \3 \5/p' "$1" |
    LC_ALL=C sort
}
