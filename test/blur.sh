# A helper for the other scripts.

# Checks that a report's blur ends up under a limit in micrometers.
expect_blur_under() {
  awk -v limit="$2" '/^Blur/ { is_sharp = $NF < limit } END { exit !is_sharp }' "$1"
}
