#!/bin/sh
# The proofs in src/secrecy.stet cover only the exports that they call. This fails if one is added
# with no proof, and isn't listed here.
cd "$(dirname "$0")/../src" || exit

# These are about accounts. Only the tests in access.tests show that they give nothing away.
only_tested=" account.change_password account.is_admin account.join account.sign_in"
only_tested="$only_tested people.invite people.set_disabled people.set_role"
only_tested="$only_tested reset.send_link reset.set_password "

status=0
found=0
for file in *.stet; do
  for name in $(sed -n 's/^export [a-z]* \([a-z0-9_]*\).*/\1/p' "$file"); do
    export_name="${file%.stet}.$name"
    found=$((found + 1))
    case "$only_tested" in *" $export_name "*) continue ;; esac

    # An export that uses a port passes its work to NAME_of or NAME_in.
    if ! grep -Eq "[ (]$export_name(_of|_in)?\(" secrecy.stet; then
      echo "src/secrecy.stet has no proof for $export_name"
      status=1
    fi
  done
done

if [ "$found" -eq 0 ]; then
  echo "no exports were found"
  status=1
fi

exit "$status"
