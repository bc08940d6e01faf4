# Prints the record that goes with the table in the file $1. The other scripts use this.
echo '# Fitted by gown-blend'
sed 's/^./ &/; s/^/#/' "$1"
