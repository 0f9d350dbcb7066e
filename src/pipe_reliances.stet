// Records the reliances on pipes, and on the holders of their other ends.
import ./agenda { Side }
import ./descriptor_index { DescriptorIndex, PipeHolders }
import ./file_reliances { FileRecorder, statement_of }
import ./graph_builder { Builder, continues }
import ./machine { Holding, Pid }
import ./partners { HeldEnd }
import ./unseen

// Records what counts of one end of a pipe that the process holds, and warns of what wasn't seen.
pub fn record(
  edit builder: Builder,
  edit files: FileRecorder,
  edit index: DescriptorIndex,
  pid: Pid,
  side: Side,
  holding: Holding,
) {
  claim continues(builder, old builder)

  is_reading = holding.how is :read_end
  if is_reading and side is :downstream and not builder.filter.counts_all_pipes { return }

  id = builder.record_process(pid)
  statement = statement_of(builder.title(pid), holding)
  PipeHolders { readers, writers } = take index.pipe_holders(holding.key)
  end = if is_reading {
    HeldEnd { holder: pid, way: :reading, near: readers, far: writers, statement }
  } else {
    HeldEnd { holder: pid, way: :writing, near: writers, far: readers, statement }
  }

  builder.warn(id, unseen.pipe_partner(builder.ledger, end, index.is_complete))
  relied_on = builder.choose_partners(id, end) else return
  pipe = files.assume_on_file(edit builder, id, holding, statement)
  builder.assume_on_partners(id, end, relied_on, holding.source)
  builder.warn(pipe, unseen.end_of_pipe(end, index.is_complete))
}
