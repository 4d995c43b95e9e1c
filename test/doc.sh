#!/bin/sh
# Looks the package up with `stet doc`, as a user does.
. test/new_project.sh

stet doc gridrules.Tiling.update | grep 'pub fn Tiling.update('
