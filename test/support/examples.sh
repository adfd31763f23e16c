# Saves the code that README.md prints as example1, example2 and so on, and the output that it shows
# for each as output1, output2 and so on. A script sources this from the project's top.
. test/support/user_project.sh
awk '
  /^```$/ { file = "" }
  file { print > file }
  /^```stet$/ { file = "example" ++count }
  /^```text$/ { file = "output" count }
' "$package/README.md"
