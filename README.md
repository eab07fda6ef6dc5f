# Roadside Diagnosis Guide

An HTTP service on Postgres that walks a roadside mechanic through a guide's checks. SPEC.md says
what it's for, and NOTES.md has its rules.
