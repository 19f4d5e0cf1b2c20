# One Progress Board

A daemon that combines progress reports from nested, parallel scripts. See SPEC.md.
