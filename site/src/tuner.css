.pitches { position: relative }
.which { position: absolute; bottom: 88%; left: -4%; width: 96%; margin: 0; color: #f7e4b8; font-size: 0.72rem; text-align: center; white-space: nowrap }

select {
  position: absolute;
  left: -4%;
  width: 96%;
  height: 6.2%;
  min-height: 0;
  padding: 0;
  translate: 0 -50%;
  appearance: none;
  border: 1px solid #c9ab6c;
  border-radius: 1rem;
  background: #1b1a33;
  color: #f7e4b8;
  font-size: 0.8rem;
  font-weight: 600;
  line-height: 1;
  text-align: center;
  text-align-last: center;
  cursor: pointer;
  transition: background 0.6s, color 0.6s;
}

select:hover { background: #35325a; transition: none }
select.chiming { background: #fff0c8; color: #1b1a33; transition: none }
option { background: #1b1a33; color: #f7e4b8 }

.tunings { --gap: 0.35rem }
.tunings [aria-pressed="true"] { border-color: var(--lamplight); background: #f5c87716; color: var(--lamplight) }
